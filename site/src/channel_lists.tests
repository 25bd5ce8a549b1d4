expect in_runs([8, 1, 2, 5, 6, 7, 10]) == "1, 2, 5–8, 10"
expect in_runs([]) == ""
expect in_words([3]) == "3"
expect in_words([3, 7, 12]) == "3, 7 and 12"
