.tag {
  flex: none;
  padding: 1px 6px;
  border-radius: 5px;
  background: var(--tone);
  color: var(--sheet);
  font-size: 12px;
  font-weight: 700;
  line-height: 18px;
}
