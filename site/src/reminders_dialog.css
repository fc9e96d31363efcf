h3 { margin: 0; font-size: 1rem }
.list { max-height: 30dvh; overflow: auto; overflow-wrap: anywhere }
