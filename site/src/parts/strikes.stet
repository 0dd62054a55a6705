import ../rules/outage { Outage, strikes_until_gone }

// How near a site is to being called gone.
pub view Strikes(outage: Outage) {
  live count = min(outage.strikes.size, strikes_until_gone)
  live label = "Strike {@count} of {strikes_until_gone}"

  <span
    class="strikes"
    role="img"
    aria-label={@label}
    data-tip="{@label}. One failure counts each week."
  >
    for i in 0..strikes_until_gone { <span class.struck={i < @count}></span> }
  </span>
}
