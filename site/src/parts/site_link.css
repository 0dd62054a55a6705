.site-link { display: inline-flex; align-items: center; gap: 0.1rem; max-width: 100%; font-size: 0.9rem }
span { overflow: hidden; text-overflow: ellipsis; white-space: nowrap }
