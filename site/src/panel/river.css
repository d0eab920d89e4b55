.river { width: 100%; height: 8rem; border-radius: 6px; background: #1a2138; }
