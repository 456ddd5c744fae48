h3 { margin-top: 0.75rem; font-size: 1.1rem; outline: none; }
