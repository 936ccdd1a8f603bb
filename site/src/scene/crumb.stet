// Draws pieces of crumb. Every outline here is the one that the rules weigh.
import ../rules/balance { raisin_outline }
import ../rules/piece { Piece }
import ../rules/shapes { Oval }
import ./paths { moved_to, outline, polygon }

// The whole crumb's surface. Each piece shows its own part of this, so a raisin that's cut is seen
// in both pieces, and a fresh cut has no crust.
pub view Surface(whole: Piece, raisins: [Oval]) {
  live edge = outline(whole)
  live rim = polygon(whole.rim.corners())

  <defs>
    <pattern id="pores" width="1130" height="970" patternUnits="userSpaceOnUse">
      <path
        class="pores"
        d="M90 120h14M420 60l20 8M700 210h4M980 90l-12 14M250 380l24-6M560 450h6M880 520l22 10M80 640h4M380 720l-10 16M660 800l26-4M1010 840h6M200 900h12"
      />
      <path
        class="flour"
        d="M260 170h4M590 290l12-4M860 340h2M120 470l8 8M440 560h2M730 640h10M1040 660h2M500 890h4M840 930h2"
      />
    </pattern>
    <g id="surface">
      <path class="dough" d={@rim}/>
      <path fill="url(#pores)" d={@rim}/>
      <path class="toasting wide" d={@rim}/>
      <path class="toasting" d={@edge}/>
      <path class="crust" d={@rim}/>
      for i, raisin in raisins key i { <Raisin raisin={raisin}/> }
    </g>
  </defs>
}

pub view Raisin(raisin: Oval) {
  <path class="raisin" d={polygon(raisin_outline(raisin))}/>
  <g transform="{moved_to(raisin.center)} rotate({raisin.tilt}) scale({F64(raisin.long_radius) / 370.0})">
    <path
      class="wrinkles"
      d="M-270-30q110-70 220-20t250-30M-210 110q120-50 210 0t230-50M40-170l110 30"
    />
    <path class="shine" d="M-200-120q80-60 170-50M-60 30q60-10 110 10"/>
  </g>
}

// A piece's shadow and its thickness, which go beneath the tops of all the pieces.
pub view Underside(shape: Str, height: F64) {
  <path class="shadow" d={shape} transform="translate({60.0 + height / 2.0} {150.0 + height})"/>
  <path class="side" d={shape} transform="translate(0 85)"/>
}

pub view Top(shape: Str, number: Int, shade: F64) {
  <clipPath id="piece-{number}"><path d={shape}/></clipPath>
  <g clip-path="url(#piece-{number})"><use href="#surface"/></g>
  <path class="piece" d={shape} fill-opacity={shade.to_fixed(2)}/>
}
