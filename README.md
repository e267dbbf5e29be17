# hugepages

A span allocator that packs small runs into huge pages that are already busy, so that others drain
completely and can be returned intact.
