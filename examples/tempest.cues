# time  lifetime  department  instruction
0s      3s        lighting    House lights out
1s      2s        sound       Wind rises
2s      400ms     lighting    Lightning
2.2s    800ms     sound       Thunder
4s      2s        both        The ship splits
