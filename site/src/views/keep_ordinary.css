.batch { flex: none }
