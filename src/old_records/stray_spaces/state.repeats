q¦kÂÌÚ+°	9Â÷WuÔ¦Žï(º_áÊFå=¤ÏŸÁ\­z