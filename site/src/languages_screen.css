progress { flex: none; width: 45% }
