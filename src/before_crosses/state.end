
562177800 69890 13 2 5105
