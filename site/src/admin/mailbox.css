h3 { font-size: 1rem }
.forwarding { margin-top: -0.5rem }
.forwarding :global(select) { width: auto; max-width: 100% }
