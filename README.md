# Breakaway by Post

An HTTP service for a cycling stage race that's played by orders, one stage each evening.
