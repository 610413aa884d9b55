# Notes

## Open questions about the spec
- **What is a burst's allowance?** The spec gives no form or numbers. Here depth, live members and
  uncollected children may each pass their budget by a set factor for a set time, and births may
  run ahead of their rate by a set count. All of these are options.
- **When is a run over?** A script can start a copy of itself and exit, so the command's exit can't
  be the end. The wrapper watches until the last member is gone, so a command that leaves a server
  behind keeps it waiting.

## Rules that must always hold
1. Only processes traced to this run are frozen or killed.
2. A run that keeps to its budgets, or bursts briefly within its allowance, is left alone.
3. A run that is seen to outgrow its allowance is stopped.
4. The tree is frozen and recorded before any of it is killed.
5. The counts in the folded tree add up to the recorded tree.
6. Any process that survives is named in the report.
