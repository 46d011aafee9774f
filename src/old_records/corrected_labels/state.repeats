È4]xÆ½ZègÙS3/]6€¶ž0˜a¯{¤îgÊÌZŠ