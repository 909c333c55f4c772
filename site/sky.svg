<svg xmlns="http://www.w3.org/2000/svg" viewBox="0 0 1200 140">
  <g fill="#fff">
    <circle cx="488" cy="42" r="0.5" opacity="0.9"/>
    <circle cx="816" cy="34" r="0.6" opacity="0.4"/>
    <circle cx="141" cy="5" r="1.1" opacity="0.9"/>
    <circle cx="597" cy="11" r="0.6" opacity="0.9"/>
    <circle cx="1104" cy="27" r="0.8" opacity="0.4"/>
    <circle cx="222" cy="20" r="0.6" opacity="0.4"/>
    <circle cx="538" cy="38" r="0.6" opacity="0.4"/>
    <circle cx="639" cy="22" r="0.8" opacity="0.4"/>
    <circle cx="696" cy="46" r="1.1" opacity="0.9"/>
    <circle cx="514" cy="26" r="0.6" opacity="0.6"/>
    <circle cx="578" cy="9" r="0.8" opacity="0.4"/>
    <circle cx="602" cy="40" r="0.8" opacity="0.9"/>
    <circle cx="404" cy="56" r="1.1" opacity="0.9"/>
    <circle cx="595" cy="31" r="1.1" opacity="0.4"/>
    <circle cx="482" cy="23" r="0.8" opacity="0.4"/>
    <circle cx="171" cy="9" r="1.1" opacity="0.9"/>
    <circle cx="579" cy="37" r="1.1" opacity="0.9"/>
    <circle cx="707" cy="13" r="0.6" opacity="0.4"/>
    <circle cx="850" cy="29" r="1.1" opacity="0.6"/>
    <circle cx="381" cy="26" r="1.1" opacity="0.9"/>
    <circle cx="661" cy="44" r="0.6" opacity="0.6"/>
    <circle cx="211" cy="11" r="0.6" opacity="0.6"/>
    <circle cx="491" cy="11" r="0.8" opacity="0.4"/>
    <circle cx="600" cy="33" r="0.5" opacity="0.4"/>
    <circle cx="736" cy="93" r="0.5" opacity="0.6"/>
    <circle cx="674" cy="5" r="0.8" opacity="0.6"/>
    <circle cx="663" cy="13" r="1.1" opacity="0.9"/>
    <circle cx="164" cy="41" r="0.6" opacity="0.6"/>
    <circle cx="603" cy="12" r="0.8" opacity="0.6"/>
    <circle cx="330" cy="25" r="0.5" opacity="0.6"/>
    <circle cx="96" cy="62" r="0.6" opacity="0.6"/>
    <circle cx="747" cy="22" r="0.5" opacity="0.6"/>
    <circle cx="429" cy="31" r="0.6" opacity="0.4"/>
    <circle cx="126" cy="11" r="0.5" opacity="0.9"/>
    <circle cx="350" cy="42" r="0.6" opacity="0.9"/>
    <circle cx="88" cy="38" r="1.1" opacity="0.9"/>
    <circle cx="515" cy="45" r="0.5" opacity="0.4"/>
    <circle cx="1088" cy="22" r="1.1" opacity="0.9"/>
    <circle cx="415" cy="34" r="0.6" opacity="0.4"/>
    <circle cx="903" cy="56" r="1.1" opacity="0.4"/>
    <circle cx="453" cy="30" r="1.1" opacity="0.4"/>
    <circle cx="881" cy="17" r="1.1" opacity="0.4"/>
  </g>
  <path fill="#070b22" opacity=".55" d="M0 132l140-8 120 6 190-10 150 8 110-18 70-16h60l90 22 120 6 150 10v8H0z"/>
  <path fill="#070b22" d="M792 95V80a18 18 0 0 1 15-17.7V80h6V62.3A18 18 0 0 1 828 80v15z"/>
</svg>
