// What the page does with the rest of a double click.
