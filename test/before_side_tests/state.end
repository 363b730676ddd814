
2940687742 6986 5 102 6953

