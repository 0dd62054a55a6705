.segmented { display: flex }
button { flex: auto; padding-inline: 0.4rem; font-size: 0.88rem }
