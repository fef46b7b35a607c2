# Whistle and Sheepdog

Referees a herding game between a shepherd program, which sees the whole paddock, and a dog program,
which sees only nearby squares. Only a few whistles can pass between them.
