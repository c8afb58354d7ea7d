.kind label { min-height: 0; }
.kind small { display: block; margin-left: 1.75rem; }
