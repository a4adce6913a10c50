
4037657197 15112 34 2 7942
