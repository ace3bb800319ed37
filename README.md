# spacewent

Saves compact surveys of a tree, and compares any two to explain where the space went.
