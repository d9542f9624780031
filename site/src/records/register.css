.title { display: flex; align-items: center; gap: 0.75rem; font-weight: 600; }
.picture { flex: none; width: 2.6rem; }
.edges, .edges > span { display: inline-flex; gap: 0.25rem; vertical-align: middle; }
