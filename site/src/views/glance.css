.glance {
  position: sticky;
  top: 0.3rem;
  z-index: 1;
  display: flex;
  align-items: baseline;
  justify-content: space-between;
  gap: 0.5rem;
  margin: 0 0 0.4rem;
  padding: 0.35rem 0.7rem;
  border: 1px solid var(--rule);
  border-radius: 10px;
  background: var(--panel);
  font-size: 0.85rem;
  white-space: nowrap;
}

b { color: var(--fuel); font-size: 1.05rem }
.failing { color: var(--alarm) }
.power { color: var(--power) }
.data { color: var(--data) }

@media (width >= 75rem) { .glance { display: none } }
