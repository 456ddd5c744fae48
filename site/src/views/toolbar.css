.toolbar { --gap: 0.25rem; }
input { width: 13rem; }
#crate-name { margin-inline-end: 0.5rem; font-weight: 600; }
