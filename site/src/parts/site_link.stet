import icons { Icon }
import ../rules/address
import ../rules/site { Site }

// Opens the site itself, in a new tab.
pub view SiteLink(site: Site, ...a) {
  <a class="site-link" href={safe_href(site.address())} target="_blank" rel="noreferrer" ...>
    <span>{address.short(site.address())}</span>
    <Icon name={icons.arrow_up_right}/>
  </a>
}
