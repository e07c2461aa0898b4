# Notes

## Open questions
- **Is an edit that matches the parent's value an override?** The spec says that direct edits become
  overrides, so it is. Only an explicit command makes the cell inherit again.
- **What if an editor saves a stale copy of a variant over the watcher's update?** That can't be told
  from putting the old values back on purpose. Those cells become overrides, and go on the review
  list at once.
- **How large is an abrupt step?** That depends on the table's unit, so each base table has to state it.

## Rules that must always hold
1. A cell that I tuned is never changed automatically.
2. A cell that I left alone gets its parent's value, through any number of variants.
3. A value that the watcher wrote never counts as my override.
4. A table whose axes differ from its parent's isn't changed, and is listed for review.
5. After a crash, the update finishes, and nothing is applied twice.
6. A save of mine is never lost, even if it comes in the middle of an update.
7. The review list has every override whose base value moved, and every abrupt step.
