.plates { display: flex; margin: 0; padding: 0; list-style: none }

li {
  display: flex;
  flex: 1 1 0;
  gap: 0.5rem;
  align-items: center;
  justify-content: center;
  min-width: 0;
  margin: 0;
  padding: 0.4rem 0.25rem;
  border-top: 4px solid;
  font-size: 0.85rem;
  line-height: 1.3;
}

li + li { box-shadow: -1px 0 var(--border) }
.habit { margin-left: 0.4em; font-size: 0.75rem; color: var(--muted-foreground); white-space: nowrap }
.note { display: block; color: var(--muted-foreground) }
.wanting { color: var(--primary-text); font-weight: 600 }
.watchful { color: var(--destructive); font-weight: 600 }
