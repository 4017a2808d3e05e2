# The Gap Between Panels

A comic that you steer by choosing how much time passes between its panels. See SPEC.md.
