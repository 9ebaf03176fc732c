.fill-in { margin-top: 0.35rem }
