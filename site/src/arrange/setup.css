.setup { display: flex; flex-direction: column; gap: 0.4rem; padding: 0.9rem 1rem 1rem; border-top: 2px dashed var(--thread); overflow-y: auto; }
.setup > * { flex: none; }
label, .length :global(label) { display: flex; flex-direction: row; align-items: center; justify-content: space-between; gap: 0.5rem; font-size: 0.85rem; font-weight: 400; }
select, .length :global(input) { flex: none; width: 4.4rem; min-height: 1.9rem; height: 1.9rem; padding-block: 0; font-size: 0.85rem; }
.roomy { white-space: nowrap; }
.roomy select { flex: 0 1 8.5rem; min-width: 0; text-overflow: ellipsis; }
.names { justify-content: start; margin-block: 0.25rem; }
