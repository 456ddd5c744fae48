h3 { margin-top: 0.75rem; font-size: 1.1rem; outline: none; }
.finder { --gap: 0.4rem; }
.finder .row { flex-wrap: nowrap; }
.finder :global([role=listbox]) { max-height: 13rem; overflow-y: auto; }
.finder :global([role=option]) { white-space: normal; overflow-wrap: anywhere; }
