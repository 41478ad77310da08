// What a GET may have in its query string.
