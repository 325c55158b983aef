.shores { display: grid; grid-template-columns: repeat(auto-fill, minmax(min(26rem, 100%), 1fr)); gap: 1.25rem; margin: 0; padding: 0; list-style: none }
.tile { position: relative; display: block; padding: 0; overflow: hidden; transition: box-shadow 0.2s }
.tile:hover { box-shadow: 0 6px 20px #0002 }
.tile > .stack { --gap: 0.3rem; padding: 1rem 1.25rem }

/* The title's link covers the whole tile. */
.tile a { color: inherit; text-decoration: none }
.tile a::after { content: ""; position: absolute; inset: 0 }
