# Notes

## Open questions about the spec
- **What should an operation do to a value of another kind,** such as `add` on a tag set? A write
  doesn't read, so it can't be refused. Here it has no effect, and the value stays as it was.
- **What should a counter do when it outgrows 64 bits?** Here it stays exact. It neither wraps nor
  sticks at a limit.
- **Should a tag set disappear with its last tag?** Here it stays, empty, until it's deleted.

## Rules that must always hold
1. A read gives what my operations give when they're applied one by one, in the order I wrote them.
2. A shortened chain gives exactly the same result as the original operations, whatever value lies
   beneath it. Operations that can't safely be combined stay separate.
3. A kill or a power cut during a merge never applies an increment twice, and never loses one.
4. A write that was acknowledged is kept. One that was interrupted is kept whole or not at all.
5. Commands that run at the same time don't lose each other's writes, or see half of one.
6. A damaged file is reported. It never gives me a wrong value.
