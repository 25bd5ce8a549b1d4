.run { white-space: nowrap }
