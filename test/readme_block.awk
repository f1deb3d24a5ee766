# Prints a block of code from one section of README.md. Set `heading` to the section's title, and
# `wanted` to the block's position in it, counting from 1. It fails if there's no such block.

/^## / { is_inside = ($0 == "## " heading) }
is_inside && /^```/ { fences += 1; next }
is_inside && fences == 2 * wanted - 1 { print; is_found = 1 }
END { exit !is_found }
