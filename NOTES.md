# Notes
## Open questions about the spec
- **What if a failed import is caught, and the module is imported again?** Python would load it a
  second time, but the spec says that a module starts loading at most once. The spec wins. The
  report says that it lost track there, and nothing after that point is called broken.
- **What if the failure depends on something that only a real run knows,** such as an environment
  variable? The spec has only success and failure. Such a script is reported as "may break", with
  its stack, and doesn't change the exit code.
- **What if a name is missing and no cycle is to blame,** as with a typo? The script isn't a success,
  so its stack is printed, but it's reported as "fails" and not as a broken cycle.

## Rules that must always hold
1. A cycle is called broken only if a name is needed before it's defined.
2. Each module starts loading at most once per rehearsal.
3. Names used only inside functions that aren't called during loading never cause a failure.
4. The stack that I'm shown is the one that Python would have at the first missing name.
5. None of my code is run, and none of my files is changed.
6. A script is never called ok if a file that it has to load couldn't be read or parsed.
