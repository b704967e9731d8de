// Dates, as the page shows them.
