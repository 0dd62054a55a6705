/* These two are short enough to share a line on a phone, which keeps Save in sight. */
.pair { grid-template-columns: repeat(auto-fit, minmax(7.5rem, 1fr)) }
