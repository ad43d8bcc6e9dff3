.welcome { padding-block: 1rem }
.welcome h1 { font-size: clamp(1.9rem, 5vw, 2.75rem); line-height: 1.15 }
.welcome p { margin-top: 0.5rem; font-size: 1.125rem }
input[type=search] { width: 14rem }

@media (max-width: 44rem) {
  .welcome { padding-block: 0 }
  .segmented, input[type=search] { width: 100% }
  .segmented > button { flex: auto }
}
