article { max-width: 42rem; font-size: 1.05rem }
h2 { margin: 0 0 0.3rem }
p { margin: 0 0 1.5rem; line-height: 1.6 }

@media (width < 64rem) {
  aside { order: -1 }
}
