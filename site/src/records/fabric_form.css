.pair { display: grid; grid-template-columns: 1fr 1fr; gap: 0.75rem; }
input[type="color"] { width: 100%; }
footer { align-items: center; }
.delete { margin-right: auto; }
