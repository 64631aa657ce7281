{"Button": ["Size=Small, State=Loading"]}
