.sizes { display: grid; gap: .375rem; width: 100% }
.size-choice {
  display: flex; gap: .5rem; align-items: center; padding: .5rem .625rem; font-weight: 400;
  border: 1px solid var(--border); border-radius: var(--radius); cursor: pointer;
}
.size-choice:has(:checked) {
  border-color: var(--primary); background: color-mix(in oklab, var(--primary) 7%, transparent);
}
button { width: 100% }
