# onceheap

A heap that never repeats an address and recycles the pages behind dead blocks, so every use of a freed block can be caught. SPEC.md describes it.
