.date { white-space: nowrap }
