.finder { --gap: 0.4rem; }
.finder .row { flex-wrap: nowrap; }
[role=listbox] { display: grid; max-height: 13rem; overflow-y: auto; }
[role=option] { white-space: normal; overflow-wrap: anywhere; }
