[Õõžþ&Aš"YýÀ¤Z!°¹²Ò%Þ)Âñ.ÉÔ,©µx¦