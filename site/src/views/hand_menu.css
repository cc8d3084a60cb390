.question { padding: 6px 10px; }
.prescribed { margin-inline-end: auto; }
