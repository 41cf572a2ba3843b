progress { flex: none; width: 45%; height: 0.6rem }
