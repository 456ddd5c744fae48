.stack { --gap: 0.6rem; }
.picture { width: 13rem; margin-inline: auto; }
.note { overflow-wrap: anywhere; }
h3 { margin-top: 0.75rem; font-size: 1.1rem; }
