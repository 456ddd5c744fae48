h3 { margin-top: 0.75rem; font-size: 1.1rem; outline: none; }
.finder { --gap: 0.4rem; }
.finder .row { flex-wrap: nowrap; }
[role=listbox] { display: grid; max-height: 13rem; overflow-y: auto; }
[role=option] { white-space: normal; overflow-wrap: anywhere; }
