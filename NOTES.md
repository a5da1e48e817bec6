# Notes

## Open questions about the spec
1. **What does "competition between templates" mean?** Here, two matches compete if they share a sample and their templates' priorities differ. The higher priority wins, and the other match is never announced. Templates of equal priority don't compete.
2. **What gives way when priority and bounded memory conflict?** A match has to wait while a template of higher priority is partway through a possible match over the same samples. That can last for ever, and any number of matches can settle meanwhile. So each template has a `backlog` of matches that may wait. When it overflows, the oldest is announced with `is_early` set, and a match of higher priority may later overlap it. The other choices were to lose a match or to limit how far a template can stretch.

## Rules that must always hold
1. Two matches for one template never overlap.
2. A match that I've been told about is never withdrawn, changed or repeated.
3. I get exactly the same announcements however I cut the stream into batches.
4. Memory depends on my templates, and never grows with the stream.
5. A match really is within my template's limit, and isn't announced while an overlapping candidate could still beat it.
6. A match is dropped for another template only if I'm told of an overlapping one of higher priority.
7. A sample or a template that's refused changes nothing.
