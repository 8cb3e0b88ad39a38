.notice {
  --tone: var(--primary);
  display: flex;
  flex-wrap: wrap;
  align-items: center;
  justify-content: space-between;
  gap: .4rem 1rem;
  padding: .4rem .5rem .4rem 1.25rem;
  border-radius: var(--radius);
  background: color-mix(in srgb, var(--tone) 13%, var(--sheet));
  font-size: .9rem;
}

.trouble { --tone: var(--vermilion) }
.empty { align-items: center; padding-block: 5rem }
