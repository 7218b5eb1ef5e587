# ladders
Keeps the best bids and offers for each shipping route, from the quotes of several sources.
