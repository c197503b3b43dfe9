<svg xmlns="http://www.w3.org/2000/svg" viewBox="0 0 32 32">
  <path d="M1 6h6v8H1zM17 6h6v8h-6zM1 18h6v8H1zM25 18h6v8h-6z" fill="#ffc857"/>
  <path d="M8.5 6h7v8h-7zM8.5 18h15v8h-15z" fill="#4fd1c5"/>
</svg>
