
3657506395 6604 20 2 2339
