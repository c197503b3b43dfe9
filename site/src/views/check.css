.check { display: grid; grid-template: minmax(0, 1fr) / clamp(26rem, 37vw, 40rem) minmax(0, 1fr); height: 100% }

@media (width < 860px) {
  .check { display: block; height: auto }
}
