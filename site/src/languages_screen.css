progress { flex: none; align-self: center; width: 45% }
