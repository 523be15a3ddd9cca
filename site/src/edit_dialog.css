.remove { margin-inline-end: auto }
