.alert { margin: 0; padding: 0.35rem 0.65rem; font-size: 0.85rem; }
