.design { display: grid; grid-template: minmax(0, 1fr) / minmax(0, 1fr) 22rem; height: 100% }

@media (width < 860px) {
  .design { display: block; height: auto }
  .work { height: calc(56vw + 490px) }
}
