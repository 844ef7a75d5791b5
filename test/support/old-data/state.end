
258656213 3274 9 2 2518
