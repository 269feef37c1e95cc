.stripes {
  position: relative;
  display: flex;
  height: 3.9rem;
  padding-bottom: 1.2rem;
  cursor: ew-resize;
  touch-action: pan-y;
  user-select: none;
}

i { flex: 1; background-color: var(--shade); }

span {
  position: absolute;
  bottom: 0;
  padding: 3px 0 0 3px;
  border-left: 1px solid var(--border);
  color: var(--muted-foreground);
  font-size: 11px;
  line-height: 1rem;
}

.window {
  position: absolute;
  top: -2px;
  bottom: calc(1.2rem - 2px);
  min-width: 3px;
  border-radius: 1px;
  outline: 2px solid var(--foreground);
  box-shadow: 0 0 0 4px var(--background);
}
